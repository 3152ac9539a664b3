<!doctype html>
<html lang="en">
<head>
  <meta charset="utf-8">
  <meta name="viewport" content="width=device-width, initial-scale=1">
  <title>Does the Motion Carry?</title>
  <meta name="description" content="A board voting calculator. See how absences, abstentions and conflicts of interest change the quorum and the yes votes needed.">
  %SCRIPTS%
  %STYLES%
</head>
<body></body>
</html>
