import ./helpers { check }

test "a draw is repeatable once its generator is seeded" {
  check(`
    random.random()  # unrepeatable
    random.seed(42)
    random.random()  # repeatable
    random.seed()
    random.random()  # unrepeatable
    `)
}

test "seeding one generator never vouches for another" {
  check(`
    random.seed(1)
    np.random.rand()  # unrepeatable
    torch.randn(3)  # unrepeatable
    np.random.seed(1)
    np.random.default_rng().normal()  # unrepeatable
    a = Random()
    b = Random()
    a.seed(1)
    a.random()  # repeatable
    b.random()  # unrepeatable
    torch.cuda.manual_seed(1)
    torch.randn(3)  # unrepeatable
    `)
}

test "a generator is followed through other names" {
  check(`
    from numpy import random as npr
    from numpy.random import Generator, PCG64
    npr.seed(seed=3)
    np.random.rand()  # repeatable
    rng = Generator(PCG64(5))
    draw = rng.normal
    draw()  # repeatable
    `)
}

test "a seed is as good as what it's made from" {
  check(`
    Random(7 * 6 + int("1")).random()  # repeatable
    Random(int(time.time()) % 100).random()  # unrepeatable
    Random(f"run {os.getpid()}").random()  # unrepeatable
    Random(mystery()).random()  # unknown
    seed = Random(1).randint(0, 9)  # repeatable
    Random(seed).random()  # repeatable
    seed = random.randint(0, 9)  # unrepeatable
    Random(seed).random()  # unrepeatable
    `)
}
