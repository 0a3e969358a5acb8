# Outback Tracking Dish

A TCP server that plays a satellite dish's mount, for the people writing its scheduler.
