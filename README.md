# grading

Grades things from measurements that have error ranges.
