title Cheryl's Birthday
story Cheryl gives her friends ten dates. She tells Albert the month, and Bernard the day.

pick month, day from May 15, May 16, May 19, June 17, June 18,
  July 14, July 16, August 14, August 15, August 17
Albert sees month
Bernard sees day
ask month, day

Albert: I don't know the answer, but I know that Bernard doesn't know the answer either
Bernard: now I know the answer
Albert: now I know the answer too
