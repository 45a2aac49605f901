frame 20: 4122 alive, 447 burning, 3264 newly hurt, 878 ashes, 4122 drawn
frame 40: 3584 alive, 85 burning, 564 newly hurt, 1416 ashes, 3584 drawn
frame 60: 3387 alive, 0 burning, 30 newly hurt, 1613 ashes, 3387 drawn
