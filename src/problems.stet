// The ways in which the engine fails, apart from the file system's own errors.
import io

// The user asked for something that can't be done. The table is as it was.
pub data Refusal { message: Text }

// The table's files don't hold what the engine wrote.
pub data Damage { message: Text }

pub fn refusal(message: Str) -> Refusal { Refusal { message } }

pub fn damage(message: Str) -> Damage { Damage { message } }

// Saving a change failed, perhaps after it had taken effect. It was made whole or not at all.
pub data Unconfirmed { cause: io.Error }

// The disk couldn't read some blocks. That isn't damage, since the error may pass.
pub data Unreadable { message: Text }

pub fn unreadable_block(id: Size, cause: io.Error) -> Text {
  "block {id} can't be read: {cause.unquoted()}"
}

// What a command that went on past bad blocks has to say of each kind, if it met any.
pub data BadBlocks { damaged: Text? = none, unreadable: Text? = none }

pub spec fn BadBlocks.is_empty(self) -> Bool { @damaged is none and @unreadable is none }

pub fn BadBlocks.require_none(self) {
  claim succeeds == @is_empty()
  claim (fails Damage(_)) == (@damaged is not none)

  match (@damaged, @unreadable) {
    (some(damaged), some(unreadable)) => fail damage("{damaged}, and {unreadable}")
    (some(damaged), none) => fail damage(damaged)
    (none, some(unreadable)) => fail Unreadable { message: unreadable }
    (none, none) => {}
  }
}
