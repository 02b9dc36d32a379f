// For tests that change a State directly, with no server.
import server/saved_state { Tx }
import ../roles { Role }

pub fn tx_of(user_id: Str, role: Role = :editor, at: Moment = Moment.epoch()) -> Tx {
  saved_state.fake_tx(user_id, at, role.rank())
}
