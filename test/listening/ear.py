"""Says what's in a recording. It knows concert pitch, and nothing of the page's synthesizer."""
import cmath
import itertools
import math

NAMES = "C C# D Eb E F F# G G# A Bb B".split()

# The tests keep to middle C's octave, so that no overtone is taken for a note. The octave below is
# here to catch a note that's too low.
HERTZ = {f"{NAMES[n % 12]}{n // 12 - 1}": 440 * 2 ** ((n - 69) / 12) for n in range(48, 72)}

# In seconds. It takes a long window to tell semitones apart, and those that span a change of note
# hear a muddle. So a sound counts only if several windows in a row agree on it.
WINDOW = 0.2
HOP = 0.05
WINDOWS_TO_AGREE = 6

# Averaging this many samples into one keeps those pitches, and makes the search for them quick.
THINNING = 8


def pieces(samples, size, step):
    return [samples[at : at + size] for at in range(0, len(samples) - size + 1, step)]


def root_mean_square(samples):
    return math.sqrt(sum(sample * sample for sample in samples) / len(samples))


def probe(hertz, rate, size):
    """A tapered wave, whose product with a window is that frequency's amplitude there."""
    return [
        4 / size * math.sin(math.pi * i / size) ** 2 * cmath.exp(1j * math.tau * hertz * i / rate)
        for i in range(size)
    ]


def chord_in(window, probes):
    if not any(window):
        return "-"
    strengths = {name: abs(sum(a * b for a, b in zip(window, wave))) for name, wave in probes}
    strongest = max(strengths.values())
    if strongest < 0.2 * root_mean_square(window):
        return "?"
    return "+".join(name for name, strength in strengths.items() if strength > 0.15 * strongest)


class Recording:
    def __init__(self, samples, rate):
        self.samples = samples
        self.rate = rate

    def notes(self):
        """As in "C4 - D4+F4 -", where a dash is complete silence. Any at the start is left out."""
        thinned = [sum(piece) / THINNING for piece in pieces(self.samples, THINNING, THINNING)]
        rate = self.rate / THINNING
        size = round(WINDOW * rate)
        probes = [(name, probe(hertz, rate, size)) for name, hertz in HERTZ.items()]
        chords = [chord_in(window, probes) for window in pieces(thinned, size, round(HOP * rate))]
        runs = itertools.groupby(chords)
        lasting = [chord for chord, run in runs if len(list(run)) >= WINDOWS_TO_AGREE]
        return " ".join(lasting).removeprefix("- ")

    def loudness(self):
        """The level of the parts that aren't silent, or 0 if there are none."""
        return root_mean_square([sample for sample in self.samples if sample] or [0])

    def strikes(self):
        """How many times the sound rises from next to nothing. The reeds' beating isn't that deep."""
        size = round(0.004 * self.rate)
        peaks = [max(map(abs, piece)) for piece in pieces(self.samples, size, size // 2)]
        highest, count, is_sounding = max(peaks), 0, False
        for peak in peaks:
            if peak < 0.1 * highest:
                is_sounding = False
            elif peak > 0.4 * highest and not is_sounding:
                count, is_sounding = count + 1, True
        return count
