// Why a request was refused. The client gets "ERR" and the case's name, and nothing has changed.
pub type Rejection =
  | unknown        // There's no such request.
  | syntax         // A word or a field is missing, repeated, unexpected or malformed.
  | range          // A number is out of range.
  | missing        // There's no such container or trip.
  | out_of_order   // The command is neither the container's next, nor a repeat of its last.
  | loaded         // The container is already on a trip.
  | empty          // The container isn't on a trip.
  | unsafe_target  // The target temperature is outside the load's limits.
  | door_open      // The door is airing or open, and the mix isn't fit to breathe.
  | full           // The yard has no room for another container.
