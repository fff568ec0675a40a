// Small streets for the rules' tests, whose costs are easy to work out by hand.
import ./layout { Class, LaneFeet, Layout }
import ./pavement { Life, Pavement }
import ./street { Inspection, Street }

// A side street that has just been inspected.
pub fn side_street(life: Life, lane_feet: LaneFeet = 1000) -> Street {
  pavement = Pavement { life }
  layout = Layout { road: "Elm St", class: :local, lane_feet }
  Street { layout, pavement, inspection: Inspection { found: pavement } }
}

// A street of any kind that has just been inspected, after this wait.
pub fn waiting_street(class: Class, life: Life, wait: Int) -> Street {
  street = side_street(life)
  Street { ..street, layout: Layout { ..street.layout, class }, wait }
}
