"""Reads the pixels of a screenshot, which is a PNG file."""
import struct
import zlib


class Screenshot:
    def __init__(self, path, ratio):
        self.ratio = ratio
        with open(path, "rb") as file:
            png = file.read()
        width, height, depth, kind, _, _, interlace = struct.unpack(">IIBBBBB", png[16:29])
        assert depth == 8 and kind in (2, 6) and not interlace, "this reads only plain RGB or RGBA"
        self.step = 3 if kind == 2 else 4

        packed, at = b"", 8
        while at < len(png):
            size, tag = struct.unpack(">I4s", png[at:at + 8])
            if tag == b"IDAT":
                packed += png[at + 8:at + 8 + size]
            at += size + 12

        data, stride = zlib.decompress(packed), 1 + width * self.step
        self.rows, row = [], bytes(stride - 1)
        for start in range(0, height * stride, stride):
            row = self.unfilter(data[start], bytearray(data[start + 1:start + stride]), row)
            self.rows.append(row)

    def unfilter(self, method, row, above):
        for at in range(len(row) if method else 0):
            left, corner = (row[at - self.step], above[at - self.step]) if at >= self.step else (0, 0)
            up = above[at]
            if method < 4:
                guess = (left, up, (left + up) // 2)[method - 1]
            elif up == corner:
                guess = left
            else:
                guess = min(left, up, corner, key=lambda byte: abs(left + up - corner - byte))
            row[at] = (row[at] + guess) % 256
        return row

    def pixel(self, x, y):
        assert x >= 0 and y >= 0, "that's outside the window"
        start = int(x * self.ratio) * self.step
        return tuple(self.rows[int(y * self.ratio)][start:start + 3])
