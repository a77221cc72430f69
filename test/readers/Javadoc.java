// Parses a file with the JDK, and prints each method's doc comment as HTML, followed by a NUL.
// A @param becomes <param name=…>, and any tag that the package doesn't write is an error.
import com.sun.source.doctree.*;
import com.sun.source.tree.MethodTree;
import com.sun.source.util.*;
import java.nio.charset.StandardCharsets;
import java.util.List;
import javax.tools.*;

public class Javadoc {
  public static void main(String[] args) throws Exception {
    var compiler = ToolProvider.getSystemJavaCompiler();
    var files = compiler.getStandardFileManager(null, null, StandardCharsets.UTF_8);
    DiagnosticListener<JavaFileObject> strict = problem -> { throw new AssertionError(problem); };
    var task = (JavacTask) compiler.getTask(null, files, strict, null, null, files.getJavaFileObjects(args));
    var out = new StringBuilder();
    new TreePathScanner<Void, Void>() {
      public Void visitMethod(MethodTree method, Void unused) {
        var comment = DocTrees.instance(task).getDocCommentTree(getCurrentPath());
        write(comment.getFullBody(), out);
        write(comment.getBlockTags(), out);
        out.append('\0');
        return null;
      }
    }.scan(task.parse().iterator().next(), null);
    System.out.writeBytes(out.toString().getBytes(StandardCharsets.UTF_8));
  }

  static void write(List<? extends DocTree> nodes, StringBuilder out) {
    for (var node : nodes) {
      switch (node.getKind()) {
        case TEXT -> out.append(((TextTree) node).getBody());
        case CODE -> out.append(((LiteralTree) node).getBody().getBody().replace("&", "&amp;").replace("<", "&lt;"));
        case ENTITY, START_ELEMENT, END_ELEMENT -> out.append(node);
        case PARAM -> {
          out.append("<param name=" + ((ParamTree) node).getName() + ">");
          write(((ParamTree) node).getDescription(), out);
        }
        default -> throw new AssertionError("unintended tag: " + node);
      }
    }
  }
}
