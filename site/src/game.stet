// The player's plan, and the month that it leads to.
import ./rules/month { Month }
import ./rules/starter { starter_plan }

pub var plan = starter_plan(:calm)
pub live month = Month(@plan)
