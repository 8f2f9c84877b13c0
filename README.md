# floorplan
Grows grid floor plans from a wish list of rooms and connections.
