move tea first in "some day"
move milk after plan
