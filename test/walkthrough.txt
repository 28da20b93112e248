go to the High Street
go to the green
get to the High Street
go to the butcher's
get to the High Street
give Pickle a biscuit
go to the green
go to the alley
get to the green
open the gate
go to the garden
take the ball
get to the garden
give Duchess a biscuit
take the ball
deliver the letter
go to the green
shut the gate
go to the High Street
wait until 8:20
go to the butcher's
take the sausage
wait until 9:01
get to the green
go to the lane
go to the bridge
go to the churchyard
get to the bridge
give Salt a biscuit
go to the churchyard
get to the bridge with Salt fed
pat Pepper
go to the churchyard
go to the church
get to the lane
whistle
get to the lane
go to the farm
go to the towpath
get to the farm
open the gate
go to the towpath
go to the churchyard
get to the towpath with the ball
throw the ball
go to the churchyard
whistle
get the sausage
go to the alley
open the gate
give Tiny a biscuit
shut the gate
go to the green
get the sausage and the lavender with Tiny penned
go to the green
go to the lane
get to the green with the sausage
wait until 8:40
whistle
get to the church by nine with the sausage
again
dogs
give Vesper the sausage
