import ./refusal { Refusal }

// `fails` takes a pattern, which can't hold a float. This lets a test compare a whole refusal.
pub fn refusal_of<T>(attempt: fn() -> T fails Refusal) -> Refusal? {
  _ = attempt() catch refused { return refused }
  none
}
