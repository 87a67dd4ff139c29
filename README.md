# Solar Readings Clock Repair

A web page that puts rooftop solar exports onto one quarter-hour timeline. SPEC.md has the brief.
