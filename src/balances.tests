import ./chain { Chain }
import ./samples { reheat, summer }

test "each balance gives what comes in and where it goes" {
  chain = Chain.new(reheat)
  expect energy(chain.balance())
    == "Energy kW  125.9 in + 11.85 heating = 90.94 out + 46.52 cooling + 0.27 drain"
  expect water(chain.balance()) == "Water kg/h 92.22 in = 72.89 out + 19.33 condensed"
}

test "water below 0 °C takes negative enthalpy down the drain" {
  chain = summer([:cool(-10)])
  expect energy(chain.balance()).ends_with("cooling - 0.35 drain")
}
