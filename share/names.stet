// How the page is given a name that someone chose, for a person or a hotel.

// It isn't a Text, so the page can't put one among other words without printing it.
pub type Name = distinct Text
