template: variance
versions: 3
draw: s from 1 to 4
ask: The SD is {s}. What is the variance?
answer: s^2 to 0 places
tolerance: 2%
mistake: doubled it = 2 * s
mistake: left it alone = s
