// The job that's being planned. Other files can change it only by calling the functions here.
import ./examples { Example }
import ./rules/review { Review }

pub live plan = Example.camera_swap.plan()
pub live review = Review(@plan)
