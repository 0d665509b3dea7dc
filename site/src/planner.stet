// The page's state: the school, which is saved in the browser, and all that follows from it.
import storage
import ./rules/standings { Standing }
import ./sample

live saved = storage.slot("mariachi-school", sample.build())

pub live school = @saved.value
pub live standings = @school.weekend().map(invitation => Standing(@school, invitation))
