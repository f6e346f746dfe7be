// The state of the interface, and what the planner can do to it.
import ./workbench { Workbench }

pub data App { bench: Workbench }
