# Buoy Sensor Check Recipes

An HTTP service that keeps a buoy network's readings and rates their quality (SPEC.md).
