# fairqueue
A weighted fair queue for items of unequal size, which follows an exact ideal of everyone being served at once.
