"""A study that sets a seed, and still can't be repeated."""
import argparse
import random

import numpy as np


class Agent:
    def __init__(self, seed=0):
        self.rng = np.random.default_rng(seed)

    def act(self):
        return self.rng.integers(4)


parser = argparse.ArgumentParser()
parser.add_argument("--seed", type=int, default=1)
parser.add_argument("--plot", action="store_true")
args = parser.parse_args()

subjects = random.sample(range(100), 10)
random.seed(args.seed)
for trial in range(5):
    agent = Agent()
    if args.plot:
        jitter = random.random()
    print(subjects, agent.act(), random.gauss(0, 1), np.random.rand())
