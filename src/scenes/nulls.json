{"flows": [{"title": "Dark lamp", "start": "bulb"}], "steps": [
  {"id": "bulb", "kind": "instruction", "text": "Change the bulb.", "next": "lit",
   "title": null, "warnings": null, "answers": null},
  {"id": "lit", "kind": "question", "text": "Does it light?", "next": null, "warnings": null,
   "answers": [{"label": "Yes", "next": "done"}, {"label": "No", "next": "fuse"}]},
  {"id": "fuse", "kind": "question", "text": "Has the fuse blown?", "answers": null},
  {"id": "done", "kind": "ending", "text": "The lamp is fixed.", "next": null,
   "warnings": null, "answers": null}
]}
