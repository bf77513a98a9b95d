# fareboard

Expands a rural railway's distances and fare rules into station posters, driver's cards and the
stop-by-stop tables for the fare board inside its one-car train.
