import ./evidence { Arm, Counts }

// Each arm is given as its visitors and its purchases.
pub fn counts(control: (Int, Int), variant: (Int, Int)) -> Counts {
  Counts {
    control: Arm { visitors: control.0, purchases: control.1 },
    variant: Arm { visitors: variant.0, purchases: variant.1 },
  }
}
