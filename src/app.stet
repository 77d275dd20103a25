// The state of the interface, and what the user can do to it. There are no ports here.
import ./plan { Plan }

pub type App { pub readonly plan: Plan }

pub fn App.new(take plan: Plan) -> App { App { plan } }
