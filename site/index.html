<!doctype html>
<html lang="en">
<head>
  <meta charset="utf-8">
  <meta name="viewport" content="width=device-width, initial-scale=1">
  <title>Mend the Broken Mountain</title>
  <meta name="description" content="Slide a cliff's blocks back along their faults, until a buried trail of footprints runs unbroken.">
  <link rel="icon" href="/icon.svg">
  %SCRIPTS%
  %STYLES%
</head>
<body></body>
</html>
