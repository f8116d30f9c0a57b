"""Writes and reads PNGs for the scripts, with Python's zlib and none of the program's code."""
import struct
import zlib

SIGNATURE = b"\x89PNG\r\n\x1a\n"
CHANNELS = {0: 1, 2: 3, 3: 1, 4: 2, 6: 4}
DEPTHS = {0: [1, 2, 4, 8, 16], 2: [8, 16], 3: [1, 2, 4, 8], 4: [8, 16], 6: [8, 16]}
ADAM7 = [(0, 0, 8, 8), (4, 0, 8, 8), (0, 4, 4, 8), (2, 0, 4, 4), (0, 2, 2, 4), (1, 0, 2, 2), (0, 1, 1, 2)]


def chunk(kind, body):
    return struct.pack(">I", len(body)) + kind + body + struct.pack(">I", zlib.crc32(kind + body))


def assemble(width, height, depth, color_type, stream, interlace=0, palette=b""):
    header = struct.pack(">IIBBBBB", width, height, depth, color_type, 0, 0, interlace)
    half = len(stream) // 2
    chunks = [(b"IHDR", header)] + ([(b"PLTE", palette)] if palette else [])
    chunks += [(b"IDAT", stream[:half]), (b"IDAT", stream[half:]), (b"IEND", b"")]
    return SIGNATURE + b"".join(chunk(*each) for each in chunks)


def with_chunk(file, kind, body):
    """Adds a chunk just after the signature and the header."""
    at = len(SIGNATURE) + len(chunk(b"IHDR", bytes(13)))
    return file[:at] + chunk(kind, body) + file[at:]


def predict(kind, left, up, corner):
    nearest = min((left, up, corner), key=lambda value: abs(left + up - corner - value))
    return [0, left, up, (left + up) // 2, nearest][kind]


def encode(pixels, depth, color_type, interlace, palette, rng):
    """Each pixel is a list of samples. The filters and the compression are chosen at random."""
    back = max(1, depth * CHANNELS[color_type] // 8)
    stored = bytearray()
    for left, top, x_step, y_step in ADAM7 if interlace else [(0, 0, 1, 1)]:
        above = None
        for line in pixels[top::y_step]:
            bits = "".join(f"{sample:0{depth}b}" for pixel in line[left::x_step] for sample in pixel)
            if not bits:
                break
            row = bytes(back) + bytes(int(bits[at:at + 8].ljust(8, "0"), 2) for at in range(0, len(bits), 8))
            above = above or bytes(len(row))
            kind = rng.randrange(5)
            stored.append(kind)
            for at in range(back, len(row)):
                stored.append((row[at] - predict(kind, row[at - back], above[at], above[at - back])) % 256)
            above = row

    packer = zlib.compressobj(rng.choice([0, 1, 6, 9]), memLevel=rng.choice([1, 8]))
    stream = packer.compress(stored) + packer.flush()
    return assemble(len(pixels[0]), len(pixels), depth, color_type, stream, interlace, palette)


def read_preview(file):
    """Returns the palette as #rrggbb, and the rows of indexes into it."""
    rest, chunks = file[len(SIGNATURE):], {}
    while rest:
        (size,) = struct.unpack(">I", rest[:4])
        kind, body = rest[4:8], rest[8:8 + size]
        assert rest[:size + 12] == chunk(kind, body)
        chunks[kind], rest = body, rest[size + 12:]

    width, height, *kind = struct.unpack(">IIBBBBB", chunks[b"IHDR"])
    stored = zlib.decompress(chunks[b"IDAT"])
    assert kind == [8, 3, 0, 0, 0] and len(stored) == height * (width + 1)
    rows = []
    for at in range(0, len(stored), width + 1):
        row = stored[at + 1:at + 1 + width]
        if stored[at] != 0:
            assert stored[at] == 2 and row == bytes(width)
            row = rows[-1]
        rows.append(row)

    palette = chunks[b"PLTE"]
    return ["#" + palette[at:at + 3].hex() for at in range(0, len(palette), 3)], rows
