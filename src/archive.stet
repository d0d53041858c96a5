// An archive in memory.

import ./index { Index }

pub data Archive { index: Index, bodies: List<u8> }
