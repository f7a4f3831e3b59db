"""What the scripts about a race's controls share."""
from chromium import STEPPED_FRAMES, Tab


class FlightTab(Tab):
    """A race on stone 7, which shows gold, flown until its clock has this reading. It only goes on by `step`."""

    def __init__(self, browser, clock="2:58", screen=(640, 480), has_touch=False):
        super().__init__(browser, "/?stone=7", STEPPED_FRAMES)
        self.resize(*screen)
        if has_touch:
            self.add_touch_screen()
        self.click("Start the tumbler")
        self.step_until(lambda: self.clock() == [clock])

    def clock(self):
        return self.texts("[role=timer]")

    def switches(self):
        return self.texts(".switches button")

    def is_diving(self):
        return self.run("document.querySelector('canvas').ariaLabel") == "Your grain diving into the agate"

    def is_paused(self):
        return self.texts("dialog h2") == ["The tumbler is paused"]

    def press(self, code, letter):
        self.key("keyDown", code, letter)
        self.key("keyUp", code, letter)
        self.step()

    def middle_of(self, label):
        return self.run(f"""{{
          const box = [...document.querySelectorAll('button')].find(it => it.textContent == '{label}').getBoundingClientRect();
          [box.x + box.width / 2, box.y + box.height / 2]
        }}""")
