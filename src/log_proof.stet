// Proves that whatever the log says of a turn, the replay says too. Nothing calls this code.
part of session

// `later` is any game that begins with the same turns and orders, whatever has been played since.
pub proof fn replay_repeats_log(told: Session, later: Game, index: Size) {
  require told.game.turns.size <= later.turns.size and told.game.orders.size <= later.orders.size
  require identical(later.turns[..told.game.turns.size], told.game.turns)
  require later.orders[..told.game.orders.size] == told.game.orders
  claim if told.logged() returns logged
      and replay.entries(later, later.turns.size, true) returns replayed
      and index < logged.size {
    if replay.table_row(logged[index], index) returns said
        and replay.table_row(replayed[index], index) returns shown {
      said.size == shown.size and every column, cell in said { cell == "" or cell == shown[column] }
    }
  }
}
