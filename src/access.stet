// Who may connect. Registers sell and take returns, and the head office looks after members.
import net
import server/auth_throttle
import server/config
import ./names { Register }

pub type Caller = office | register(Register)

pub type Access { registers: config.Tokens, office: config.Tokens }

pub fn Access.from_env() -> Access {
  registers = config.tokens_from_env("REGISTER_TOKENS")
  office = config.tokens_from_env("OFFICE_TOKENS")
  if registers.overlaps(office) {
    fail config.exit_error(2, "REGISTER_TOKENS and OFFICE_TOKENS share a token")
  }

  if not registers.names().all(name => names.is_name(name)) {
    fail config.exit_error(2, "a name in REGISTER_TOKENS isn't 1 to 64 letters, digits, - or _")
  }

  Access { registers, office }
}

// Returns none if the token is wrong, or its sender has made too many wrong tries.
pub fn Access.sign_in(self, socket: net.Conn, token: Str) -> Caller? {
  if auth_throttle.verify_token_text(socket, token, @registers) is :valid(name) {
    return :register(Register.of(name) else panic("the names were checked at startup"))
  }

  if auth_throttle.verify_token_text(socket, token, @office) is :valid(_) { :office } else { none }
}
