# The task list of todo.py, and its help box. Run this from the project's top folder.
run python3 examples/todo.py
columns 30 50 80
rows 8 24

press enter

visible "q Quit"
once "Buy milk"
centered "To do"
aligned left "Buy milk" "Call Ada" "Fix the gate"
from 40x1 visible "d Delete"

changeable rows 1 columns -8..-1  # The clock.

then "Help box"
press ?
centered Help
