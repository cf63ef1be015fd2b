left	right
c3	c4
