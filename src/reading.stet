// One reading of one deed, and the rules for changing it.
import server/store
import ./words { Title }

pub type Reading { pub readonly title: Title }

pub Reading is store.Row

pub fn Reading.new(title: Title) -> Reading { Reading { title } }
