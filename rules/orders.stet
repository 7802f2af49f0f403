// What the director tells the boat, the teams and the control room.

import ./day { Day }
import ./turbine { Command, forbids_turning }

pub data Orders {
  // A command for every turbine.
  turbines: Map<Text, Command>,
}

pub spec fn protects_everyone(commands: Map<Text, Command>, day: Day) -> Bool {
  every turbine, command in commands {
    every _, place in day.roster.places {
      if place == :on_turbine(turbine) { forbids_turning(command) }
    }
  }
}

pub fn write_orders(day: Day) -> Orders {
  claim protects_everyone(result.turbines, day)

  var turbines = Map<Text, Command>()
  for name, turbine in day.turbines {
    turbines[name] = turbine.command(day.roster.is_anyone_on(name))
  }

  Orders { turbines }
}

// Remembers what the orders have set in motion.
pub fn note_orders(edit day: Day, orders: Orders) {
  for name, edit turbine in day.turbines {
    if orders.turbines.get(name) == :restart { turbine.rotor = :released }
  }
}
