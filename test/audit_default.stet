// Tries the default trick with every constant on every input, and its search at every radius. It's
// apart from test/audit.stet's samples so that each script takes under a minute.
import /src/trick { Trick }
import ./audit { Audit }

fn main() { Audit.new(Trick { root: 2 }).check_all() }
