// The example in README.md.
import ./reservoir/agreement { Agreement, Party }
import ./reservoir/curve { Point }
import ./reservoir/reservoir { Month, Reservoir }

test "the town saves in space that the farms aren't using" {
  var lake = Reservoir(Agreement {
    capacity: 1000,
    parties: [
      Party { name: "Town", capacity: 300, inflow_share: 1, borrow_limit: 100 },
      Party { name: "Farms", capacity: 700, inflow_share: 1 },
    ],
    curve: [Point { volume: 0, area: 0 }, Point { volume: 1000, area: 40 }],
    area_depth_per_volume: 100,
  })

  june = lake.advance(Month { inflow: 800, outlet_limit: 600, requests: [50, 450] })
  expect (june.parties[0].closing, june.parties[0].borrowed) == (350, 50)
  expect (june.parties[1].released, june.parties[1].shortage()) == (400, 50)
}
