import ./condenser { Condensed, Format, condense, java, python }

fn places_in(condensed: Condensed) -> List<Text> {
  condensed.places.map(place => "{place.function} {place.file}")
}

const failed_job = """
  ERROR: job failed
  java.io.IOException: disk 7
      at java.io.File.open(File.java:1)
      at com.acme.Job.lambda$run$0(Job.java:12)
      at com.acme.Job$$Enhancer$$1a2b.run(<generated>)
  """

const failed_lookup = """
  ERROR:root:lookup failed
  Traceback (most recent call last):
    File "/srv/41/shop/views.py", line 9, in show
      return find(7)
    File "/usr/lib/orm/query.py", line 80, in find
      raise Missing(n)
  orm.Missing: 7
  done
  """

test "only the user's frames have places" {
  expect places_in(condense(failed_job, java, ["com.acme."]))
    == ["com.acme.Job$$Enhancer$$.run ", "com.acme.Job.lambda$run$ Job.java"]

  expect places_in(condense(failed_lookup, python, ["/srv/41/"])) == ["show views.py"]
}

test "every frame has a place if none is the user's" {
  expect places_in(condense(failed_job, java, [])) == [
    "com.acme.Job$$Enhancer$$.run ",
    "com.acme.Job.lambda$run$ Job.java",
    "java.io.File.open File.java",
  ]
}

test "places have no repeats, and are sorted by bytes, by function and then by file" {
  trace = "é:a\na b:a\na:z\nZ:z\na:/x/b\na:/y/z"
  expect places_in(condense(trace, Format(["<function>:<file>"]), []))
    == ["Z z", "a b", "a z", "a b a", "é a"]
}
