# The scripts' own arithmetic in GF(2^w), which shares no code with the program.


def multiply(a, b, polynomial):
    product = 0
    while b:
        if b & 1:
            product ^= a
        a, b = min(a << 1, (a << 1) ^ polynomial), b >> 1
    return product


def inverse(element, width, polynomial):
    product = 1
    for _ in range(1, width):
        element = multiply(element, element, polynomial)
        product = multiply(product, element, polynomial)
    return product


def common_divisor(a, b):
    while b:
        while a.bit_length() >= b.bit_length():
            a ^= b << (a.bit_length() - b.bit_length())
        a, b = b, a
    return a


def any_polynomial(width, rng):
    """An irreducible one, by Ben-Or's test, where the program tries every divisor."""
    while True:
        polynomial, power = (1 << width) | rng.getrandbits(width), 2
        for _ in range(width // 2):
            power = multiply(power, power, polynomial)
            if common_divisor(polynomial, power ^ 2) != 1:
                break
        else:
            return polynomial


def unknowns(names):
    """Gives each of these buffers a bit of its own, which stands for whatever it holds."""
    return {name: 1 << n for n, name in enumerate(names)}


def data_packets(shards, width):
    """Their names, in the order of their bits in parity_packets."""
    return [f"d{j}.{b}" for j in range(shards) for b in range(width)]


def parity_packets(matrix, width, polynomial):
    """For each parity packet, a number with a bit for each data packet that goes into it."""
    packets = {}
    for i, row in enumerate(matrix):
        products = [multiply(entry, 1 << b, polynomial) for entry in row for b in range(width)]
        digits = [f"{product:0{width}b}" for product in reversed(products)]
        for b, column in enumerate(reversed(list(zip(*digits)))):
            packets[f"p{i}.{b}"] = int("".join(column), 2)
    return packets


def direct_cost(packets):
    return sum(max(bin(terms).count("1") - 1, 0) for terms in packets.values())
