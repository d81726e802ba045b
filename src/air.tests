expect outside_air.is_breathable()
expect Air { oxygen: 19.5, carbon_dioxide: 0.5 }.is_breathable()
expect not Air { oxygen: 19.499999, carbon_dioxide: 0.04 }.is_breathable()
expect not Air { oxygen: 20.4, carbon_dioxide: 0.500001 }.is_breathable()

const stale: Air = Air { oxygen: 5, carbon_dioxide: 12 }

expect stale.after_breathing(1) == Air { oxygen: 4, carbon_dioxide: 13 }
expect stale.after_exchanging(whole / 2) == Air { oxygen: 12.95, carbon_dioxide: 6.02 }
expect stale.after_exchanging(whole) == outside_air
expect stale.after_scrubbing(whole / 4) == Air { oxygen: 5, carbon_dioxide: 9 }
