// The ways in which the engine fails, apart from the file system's own errors.
import io

// The user asked for something that can't be done. The table is as it was.
pub data Refusal { message: Text }

// The table's files don't hold what the engine wrote.
pub data Damage { message: Text }

pub fn refusal(message: Str) -> Refusal { Refusal { message } }

pub fn damage(message: Str) -> Damage { Damage { message } }

// Saving a change failed, perhaps after it had taken effect. It was made whole or not at all.
pub data Unconfirmed { cause: io.Error }
