product,can_size,min_celsius,minutes
green beans,300x407,121.1,8
green beans,603x700,121.1,12
carrots,300x407,118,10
