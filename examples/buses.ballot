question free_buses: Should buses be free?
question trams: Should the city build two tram lines?
question levy: Should employers pay a parking levy?
statement: free_buses and trams requires levy
