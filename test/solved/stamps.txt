Stamps
======
There are four red stamps and four green. Two are stuck on each forehead, and two are put away.

a (2 cards), b (2 cards) and c (2 cards) are dealt from red, red, red, red, green, green, green, green.
Ann sees b and c.
Bob sees a and c.
Cy sees a and b.
All of this is common knowledge, and everyone is truthful and reasons perfectly.

1. Ann: "I don't know a."
2. Bob: "I don't know b."
3. Cy: "I don't know c."
4. Ann: "I still don't know a."
5. Bob: "Now I know b."

Find b.

Solution
--------
The setup allows 19 worlds.

1. Ann: "I don't know a."
   That rules out 2 worlds, and leaves 17.
   For example, it can't be that a = {red, red}, b = {green, green}, c = {green, green}:
     Ann would see b = {green, green}, c = {green, green}, which fits only that world, and would know that a = {red, red}.

2. Bob: "I don't know b."
   That rules out 2 worlds, and leaves 15.
   For example, it can't be that a = {red, red}, b = {green, green}, c = {red, red}:
     Bob would see a = {red, red}, c = {red, red}, which fits only that world, and would know that b = {green, green}.

3. Cy: "I don't know c."
   That rules out 4 worlds, and leaves 11.
   For example, it can't be that a = {red, red}, b = {red, red}, c = {green, green}:
     Cy would see a = {red, red}, b = {red, red}, which fits only that world, and would know that c = {green, green}.
   Still possible:
     a               b               c
     {red, red}      {red, green}    {red, green}
     {red, red}      {red, green}    {green, green}
     {red, green}    {red, red}      {red, green}
     {red, green}    {red, red}      {green, green}
     {red, green}    {red, green}    {red, red}
     {red, green}    {red, green}    {red, green}
     {red, green}    {red, green}    {green, green}
     {red, green}    {green, green}  {red, red}
     {red, green}    {green, green}  {red, green}
     {green, green}  {red, green}    {red, red}
     {green, green}  {red, green}    {red, green}

4. Ann: "I still don't know a."
   That rules out 4 worlds, and leaves 7.
   For example, it can't be that a = {red, green}, b = {red, red}, c = {red, green}:
     Ann would see b = {red, red}, c = {red, green}, which fits only that world, and would know that a = {red, green}.
   Still possible:
     a               b             c
     {red, red}      {red, green}  {red, green}
     {red, red}      {red, green}  {green, green}
     {red, green}    {red, green}  {red, red}
     {red, green}    {red, green}  {red, green}
     {red, green}    {red, green}  {green, green}
     {green, green}  {red, green}  {red, red}
     {green, green}  {red, green}  {red, green}

5. Bob: "Now I know b."
   That rules nothing out.

Answer: b = {red, green}.
