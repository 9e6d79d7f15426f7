# Fixed Memory Event Broker

A broker that shares one stored copy of each message among its readers, and makes slow readers pay
for the memory that they hold. So far, it hands out allowances from its pool.
