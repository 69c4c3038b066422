// A dish while it's being edited. The collection doesn't change until he keeps it.
import ./dishes { Dish }

// `position` is where the dish is in the collection, and is none if it's new.
pub data Draft { position: Size?, dish: Dish }
