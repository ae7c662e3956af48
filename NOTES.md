# Notes

## Open questions about the spec
- **What if the flow stops or reverses where the line doesn't climb?** The spec can't all hold
  there: a pig that moves outruns the flow, and one that waits pauses off a climb. So the pig's path
  ends at that point, and the chart and the report say so. On a climb the pig stalls and waits, and
  reverse flow counts as no flow. Should a pig wait out a shut-in anywhere instead?
- **Is slip a speed, or a share of the flow?** Here it's a share, below 100%. A fixed speed would
  stop a pig on level ground whenever the flow fell below it, which the spec rules out.
- **How does drive depend on the flow?** The spec doesn't say. Here the steepest gradient that a pig
  can climb grows with the square of the flow velocity, as the pressure drop across a bypass does.
- **Where does the flow velocity come from?** The spec only names holdup as an input. Here the
  simulation gives a velocity beside each holdup.

## Rules that must always hold
1. A pig never moves backwards, and never passes the end of the line. Its position is in whole
   millimetres.
2. A pig is never faster than the flow where it is. It moves at that flow less its slip.
3. A pig pauses only on a segment that climbs, and only while the flow is too weak to push it up.
4. Every distance and time lands on a pixel inside the picture.
5. A pixel's holdup is held between none and full before it's colored.
6. A pocket of liquid never vanishes from the chart for being smaller than a pixel.
