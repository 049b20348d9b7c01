{
  "flows": [
    {"title": "The printer won't print", "start": "power"},
    {"title": "Pages have streaks", "start": "clean"}
  ],
  "steps": [
    {"id": "power", "kind": "question", "text": "Is the printer's power light on?", "answers": [{"label": "Yes", "next": "system"}, {"label": "No", "next": "cord"}]},
    {"id": "cord", "kind": "instruction", "text": "Push the power cord in firmly at both ends.", "warnings": ["Don't touch the cord if it's frayed or wet."], "next": "button"},
    {"id": "button", "kind": "instruction", "text": "Press the power button.", "next": "power-again"},
    {"id": "power-again", "kind": "question", "text": "Is the light on now?", "answers": [{"label": "Yes", "next": "system"}, {"label": "No", "next": "serial"}]},
    {"id": "system", "kind": "question", "text": "Which system are you printing from?", "answers": [{"label": "Windows", "next": "queue-windows"}, {"label": "macOS", "next": "queue-mac"}]},
    {"id": "queue-windows", "kind": "instruction", "text": "Open Settings > Printers & scanners, and select your printer.", "next": "cancel-windows"},
    {"id": "cancel-windows", "kind": "instruction", "text": "Choose Open print queue, and then Cancel all.", "next": "test-page"},
    {"id": "queue-mac", "kind": "instruction", "text": "Open Print Center, and delete every job.", "next": "test-page"},
    {"id": "test-page", "kind": "instruction", "text": "Print a test page.", "next": "printed"},
    {"id": "printed", "kind": "question", "text": "What happened?", "answers": [{"label": "It printed", "next": "fixed"}, {"label": "The paper jammed", "next": "jam"}, {"label": "Nothing", "next": "serial"}]},
    {"id": "jam", "kind": "instruction", "text": "Open the rear door, and pull the paper out slowly.", "warnings": ["The rollers may be hot. Let the printer cool for ten minutes."], "next": "close"},
    {"id": "close", "kind": "instruction", "text": "Close the rear door.", "next": "test-page"},
    {"id": "clean", "kind": "instruction", "text": "Run Maintenance > Clean print heads.", "next": "streaks"},
    {"id": "streaks", "kind": "question", "text": "Are there still streaks?", "answers": [{"label": "No", "next": "fixed"}, {"label": "Fewer than before", "next": "clean"}, {"label": "Just as many", "next": "serial"}]},
    {"id": "serial", "kind": "instruction", "title": "Contact support", "text": "Note the serial number on the back of the printer.", "next": "report"},
    {"id": "report", "kind": "instruction", "text": "Save a diagnostic report from the printer app's Help menu.", "next": "warranty"},
    {"id": "warranty", "kind": "question", "text": "Did you buy the printer less than two years ago?", "answers": [{"label": "Yes", "next": "claim"}, {"label": "No", "next": "repair"}]},
    {"id": "claim", "kind": "ending", "text": "Open a warranty claim, and attach the report."},
    {"id": "repair", "kind": "ending", "text": "Book a paid repair, and bring the report."},
    {"id": "fixed", "kind": "ending", "text": "Your printer is working again."},
    {"id": "fax", "kind": "instruction", "text": "Check the fax line for a dial tone.", "next": "fixed"}
  ]
}
