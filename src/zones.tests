import server/scenarios
import ../share/hours { Hours }
import ./account { joined }
import ./campaigns { add_jezero }
import ./entries { save_entry }
import ./main { play }
import ./samples { daily }

with scenarios

// In summer, EST is an hour behind New York's clocks.
test "a planner can't give their hours in EST" {
  play(() => {
    (id, hours) = (add_jezero(), Hours { ..daily("09:00", "17:00"), zone: "EST" })
    expect save_entry(joined("ann"), id, hours) fails e
      and e.message == "Choose a time zone from the list."
  })
}
