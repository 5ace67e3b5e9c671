// The keeper's story, which is saved in the browser, and the nursery that follows from it.
import storage

import ./rules/nursery { Story }

live story = storage.slot("moon-goat-story", Story {})

pub live nursery = @story.value.replay()
pub live name = @nursery.goat.kid.label
