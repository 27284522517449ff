// How long the tokens that this copy issues last.
import settings

pub data Lifetime { duration: Duration }

pub fn from_settings() -> Lifetime {
  seconds = settings.int("TOKEN_SECONDS", min: 1, max: 31_536_000) else (14 * 86_400)
  Lifetime { duration: Duration.from_seconds(seconds) }
}

// When a token that's issued at this moment expires. `main` provides the setting.
pub fn end_after(issued_at: Moment) -> Moment {
  issued_at + settings.Given<Lifetime>.get().duration
}
