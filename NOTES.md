# Notes

## Open questions
- Is a sort needless if the next sort overrides it, as when a sort by date is followed by one by district and date? Today it isn't reported. It does change the list, and only a sort that moves nothing counts as doing nothing.
- Is a search unmet if nothing is known about its list, such as one that was just loaded? Today it's reported, under its own label, `unknown-order`.

## Rules that must always hold
1. A sort is called needless only if removing it leaves every list the same.
2. A search or a grouping passes only if its list has the order that it relies on.
3. A later sort keeps the earlier keys as tie-breakers.
4. Filtering never loses an order.
5. Where branches meet, only the ordering that both guarantee survives.
6. Every report names the line that established or destroyed the order.
7. A script is only read, and never run.
