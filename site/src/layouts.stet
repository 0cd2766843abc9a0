// The one layout that the page's code has to know of. site/layouts.css explains them all.
import viewport

pub fn is_small() -> Bool { viewport.width < 781 or viewport.height < 550 }
