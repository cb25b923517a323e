It's Thursday, so the six chores are drawn from twelve. Any other has been
seen to, and holds nothing up. With no safe, Cook's body has the teapot.

The colleague searches the study after the 4th order, the hall after the 8th,
the kitchen after the 12th and the cellar after the 16th. Each time he lets go
of whoever he holds, and nets the first body in that room, by precedence, that
has the wrong head. Each catch costs 3 marks, however soon it's let go.

A netted body can only SNEEZE, at nobody, and loses its turn at a habit. Heads
come and go on it as ever. Others may sneeze at it, give to it and fetch from
it, and their habits reach its pockets. It's let go when its own head lands on
it, or when the Inspector comes. READY skips every search that's left.
