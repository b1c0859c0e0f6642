# A draft ballot for an assembly on city transport, with faults of each kind.

question free_buses: Should buses be free?
question new_trams: Should the city build two tram lines?
question levy: Should employers pay a parking levy?

# The present budget covers one of the two, but not both.
statement: free_buses and new_trams requires levy

question charge_hours: When should the charge apply?
  options: peak, daytime, always
  threshold: most votes
  ask if: charge
question charge: Should there be a congestion charge?

question car_free: Should the old town be closed to cars?
  threshold: at least 2/3
question old_town_parking: What should become of the old town's car park?
  options: keep, shrink, close
  otherwise: keep
  ask if: car_free

statement: car_free excludes old_town_parking is keep
