// One job, and the rules for changing it. Other modules can't write its fields.
must only panic explicitly

import server/store
import ./order { Order }

pub type Job { pub readonly owner: Text, pub readonly order: Order }

pub Job is store.Row

pub fn Job.new(owner: Str, order: Order) -> Job { Job { owner, order } }
