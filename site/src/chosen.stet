// The present that's being answered. The choice is kept in the browser, so every tab shares it.
import storage
import ./presents/year { present_with, presents }

live saved = storage.slot<Text>("present", "")

// This is the year's first present until the saved id is that of another.
pub live present = present_with(@saved.value) else presents[0]

pub fn save(id: Str) { @saved.set(id) }
