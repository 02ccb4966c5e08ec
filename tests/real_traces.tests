// The files in fixtures/ were printed by the real runtimes, and only their folders were changed.

pub const java_trace: [u8] = embed "../fixtures/java.txt"
pub const python_trace: [u8] = embed "../fixtures/python.txt"
pub const python_group_trace: [u8] = embed "../fixtures/python_group.txt"
pub const python_overflow_trace: [u8] = embed "../fixtures/python_overflow.txt"
pub const node_trace: [u8] = embed "../fixtures/node.txt"
pub const go_trace: [u8] = embed "../fixtures/go.txt"
pub const go_recovered_trace: [u8] = embed "../fixtures/go_recovered.txt"
pub const java_frameless_trace: [u8] = embed "../fixtures/java_frameless.txt"
