// One change of scene, as the game asked for it. A history keeps these, and a trip plays one.

import ./history { Span }
import ./transition { Transition }

// `whole` goes from one whole scene to the next, and shares the game's scenes and mask.
pub data Step { whole: Transition, length: Span }
