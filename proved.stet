// Lists the laws, so that a release proves them. A law is about what a player sees over one or more
// calls. It makes the real calls, and is proved to return true for every game and every argument.

import ./laws/calls
import ./laws/clocks
import ./laws/lag
import ./laws/losses
import ./laws/offers
import ./laws/pauses
import ./laws/queued_moves
import ./laws/restarts
import ./laws/saves
