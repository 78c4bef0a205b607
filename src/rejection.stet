// Why a supervisor's request was rejected. The reply is "ERR" and the case's name.
pub type Rejection =
  | unknown  // There's no such command.
  | args     // It has the wrong number of arguments, or DECIDE's extra one isn't `lost=N`.
  | bad      // An argument is malformed or out of range.
  | missing  // The school has no such exam, room or seat.
  | full     // The school or the seat has used up a quota.
  | in_use   // UNSEAT found a report or a decision, or an absence found usable exam time.
  | no_loss  // The seat can't be given minutes, since it has no loss and no reason for review.
  | unseen   // DECIDE named the wrong loss, or gave less time than was lost without naming it.
